# Did the Customer Pay Twice

`paid-twice` reads what payment terminals and their processor reported, and tells support staff whether each checkout left the customer charged once, twice or never.
