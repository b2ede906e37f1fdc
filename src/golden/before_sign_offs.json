{"series":{"XYZ 50C":{"status":"finalized","at":"2027-01-07T12:30:56.783014Z","shares":[{"assignment":{"member":"BIRCH","contracts":12,"shorts":{"B-7":20,"B-9":10}},"allocation":{"B-7":7,"B-9":5},"fallback":{"cause":"timed out after 2s","seed":244273340065226}},{"assignment":{"member":"ACME","contracts":70,"shorts":{"A9":60,"A10":40,"A3":5}},"allocation":{"A9":60,"A10":10,"A3":0}}]},"ABC 1,200P":{"status":"finalized","at":"2027-01-07T12:30:56.783014Z","shares":[{"assignment":{"member":"DELTA","contracts":0,"shorts":{"D1":4}},"allocation":{}},{"assignment":{"member":"CEDAR","contracts":30,"shorts":{"C-1":25,"C-2":25}},"allocation":{"C-1":15,"C-2":15},"fallback":{"cause":"output rejected: the total is 25 but 30 were assigned","seed":94401502312008}},{"assignment":{"member":"BIRCH","contracts":3,"shorts":{"B-7":8}},"allocation":{"B-7":3}},{"assignment":{"member":"ACME","contracts":5,"shorts":{"A9":5}},"allocation":{"A9":5}}]},"XYZ 40P":{"status":"held_back","reasons":["ACME: it's assigned 3 but its customers are short 2"]}}}
