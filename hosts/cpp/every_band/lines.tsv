id	speaker	text
hello.1	Astrid	Hej
hello.2	Björn	Hej
stock	Astrid	%s har %d
thanks	Astrid	Tack
door.1	Astrid	Öppna den röda dörren!
sword	Astrid	Hämta det gamla svärdet från norra grottan
door.2	Astrid	Öppna den blå dörren
save	menu	Spara spelet
score.1	menu	%d
score.2	menu	%d
