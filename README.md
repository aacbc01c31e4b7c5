# Meter warranty claims

An HTTP service on Postgres that follows failed meters through the factory's verdicts to a replacement or a credit.
