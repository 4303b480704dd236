language	speaker	note	source	target
en	Astrid	Formal	Hej	Hello
en	Astrid	Formal	%s har %d	%d for %s
en	Astrid	Formal	Tack	Thanks
en	Astrid	Formal	Tack	Thank you
en	Astrid	Formal	Öppna den röda dörren	Open the red door
en	Astrid	Formal	Hämta det gamla svärdet från södra grottan	Fetch the old sword from the south cave
