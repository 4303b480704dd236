speaker	note
