speaker	note
Astrid	Formal
Björn	Blunt
