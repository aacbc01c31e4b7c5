# Notes

## Open questions for the owner
1. **What makes a claim "expired"?** We take it to mean that the meter failed after its warranty ended. There's no deadline for logging a failure or for sending the meter back, and a faulty batch revives a claim however late the failure was.
2. **What is a replacement's "remaining warranty"?** We give it the same last day as the meter that it replaces, since coverage runs from the original purchase. The months at the factory aren't added back, so a replacement may arrive with no warranty left.
3. **Do confirmed faults from after the warranty count toward the threshold?** We count them.
4. **Is "the original purchase" the company's or a customer's?** We take the company's purchase from the factory.
5. **Is labor owed for claims that were settled before the batch proved faulty?** We say yes. It's a flat amount for each confirmed fault, and is paid apart from the replacement or credit.
6. **Is there one factory and one currency?** We assume so. Every factory account sees, and may judge, every box.

## Rules that must always hold
1. A failed meter earns one replacement or one credit, never both and never twice.
2. A replacement's warranty ends on the same day as that of the meter it replaces, however many replacements back the purchase was.
3. Only faults that the factory has confirmed count toward a batch's threshold, and each serial number counts once.
4. The factory owes nothing for a fault that it hasn't confirmed, and nothing for a meter that failed out of warranty unless its batch is past the threshold.
5. Once a batch is past the threshold, every confirmed fault in it earns labor, once, and none of its claims stays expired.
6. What the factory owes stays on the list until stores record that it has arrived.
7. Only technicians log failures, only the factory gives verdicts, and only stores record what was sent and received.
