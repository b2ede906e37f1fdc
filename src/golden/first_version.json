{"series":{"XYZ 2027-01-15 50C":{"status":"finalized","at":"2027-01-07T09:39:07.165830Z","shares":[{"assignment":{"member":"ACME","contracts":70,"shorts":{"A-100":60,"A-101":40}},"allocation":{"A-100":60,"A-101":10}},{"assignment":{"member":"BIRCH","contracts":12,"shorts":{"B-7":20,"B-9":10}},"allocation":{"B-7":8,"B-9":4},"fallback":{"cause":"timed out after 1s","seed":194097177484239}}]},"XYZ 2027-01-15 45P":{"status":"finalized","at":"2027-01-07T09:39:07.165835Z","shares":[{"assignment":{"member":"ACME","contracts":5,"shorts":{"A-102":5}},"allocation":{"A-102":5}},{"assignment":{"member":"CEDAR","contracts":30,"shorts":{"C-1":25,"C-2":25}},"allocation":{"C-1":14,"C-2":16},"fallback":{"cause":"output rejected: the total is 25 but 30 were assigned","seed":830354319441815}}]}}}
