# untangle

Links the lines of orders, delivery notes and invoices. SPEC.md says what it is to do.
