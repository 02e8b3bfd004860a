{"id": "s1", "reader": "ann", "new_episode": "B", "tenure": "owned", "spent": {"paid": 12, "promotional": 2}}
