language	currency	reused	repeated	review	95-99%	85-94%	75-84%	new
de	EUR	0	0.0125	0.04	0.05	0.09	0.11	0.15
en	SEK	0	0.15	0.40	0.50	0.90	1.10	1.45
