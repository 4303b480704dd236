language	speaker	note	source	target
de	hint		<b>Lyft</b> den nu	<b>Heb</b> es jetzt<br><b>auf</b>
de	hint		<color=#ff0000>Fara</color> framför dig	<color=#ff0000>Gefahr voraus
de	hint		Tryck <sprite=1> för att hoppa	Zum Springen drücken
de	menu		Varning! Spelet sparas	Achtung! Das Spiel wird gespeichert
