language	currency	reused	repeated	review	95-99%	85-94%	75-84%	new
de	SEK	0	0.15	0.40	0.50	0.90	1.10	1.45
