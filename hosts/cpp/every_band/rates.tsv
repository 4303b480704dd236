language	currency	reused	repeated	review	95-99%	85-94%	75-84%	new
en	SEK	0,01	0,02	0,03	0,05	0,07	0,11	1,3
