speaker	note
Astrid	Formal
