id	speaker	text
lift	hint	<b>Lyft</b> den nu
danger	hint	<color=#ff0000>Fara</color> framför dig
jump	hint	Tryck <sprite=1> för att hoppa
saving	menu	<b>Varning!</b><br>Spelet sparas
save	menu	<b>S</b>para
