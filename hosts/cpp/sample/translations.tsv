language	speaker	note	source	target
de	Astrid	Formal	Välkommen till Birka, {name}!	Willkommen in Birka, {name}!
de	Astrid	Formal	Du har %d mynt kvar.	Ihr habt noch Münzen.
de	Astrid	Formal	Hämta det gamla svärdet från den södra grottan.	Holt das alte Schwert aus der südlichen Höhle.
en	menu		Spara spelet	Save game
en	Astrid	Formal	Du har %d mynt kvar!	You have %d coins left!
