{"id": "p1", "reader": "ann", "episode": "1", "tenure": "owned", "spent": {"paid": 10, "promotional": 0}}
{"id": "p2", "reader": "bo", "episode": "2", "tenure": {"rented_until": "2027-02-03T00:00:00Z"}, "spent": {"paid": 0, "promotional": 3}}
{"id": "p3", "reader": "ann", "episode": "3", "tenure": "owned", "spent": {"paid": 8, "promotional": 4}}
