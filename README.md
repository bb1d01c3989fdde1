# Field Nitrogen Allowance

An HTTP service that meters fertilizer and manure against each field's nitrogen allowance.
