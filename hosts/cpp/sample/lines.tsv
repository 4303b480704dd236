id	speaker	text
gate.1	Astrid	Välkommen till Birka, {name}!
gate.2	Björn	Välkommen till Birka, {name}!
shop.1	Astrid	Du har %d mynt kvar.
quest.1	Astrid	Hämta det gamla svärdet från den norra grottan.
fight.1	Björn	Spring, trollen kommer!
fight.2	Björn	Spring, trollen kommer!
menu.1	menu	Spara spelet
