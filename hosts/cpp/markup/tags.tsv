name	kind
b	style
color	style
sprite	icon
br	break
