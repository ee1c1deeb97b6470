{"closed_id": "066490586593409f491b8401ff0e3d05", "results": {"progress": {"handed_in": 4, "left_out": 1, "recounts": 1, "unfinished": 0, "tested_pairs": 6, "untested_pairs": 0, "cards": [{"title": "Pay income tax", "sorted_by": 3, "untested_pairs": 0}, {"title": "Pay property tax", "sorted_by": 3, "untested_pairs": 0}, {"title": "Claim child benefit", "sorted_by": 3, "untested_pairs": 0}, {"title": "Get help with rent", "sorted_by": 3, "untested_pairs": 0}]}, "table": {"titles": ["Pay income tax", "Pay property tax", "Claim child benefit", "Get help with rent"], "tallies": [[{"dealt": 3, "together": 3}, {"dealt": 3, "together": 2}, {"dealt": 3, "together": 0}, {"dealt": 3, "together": 0}], [{"dealt": 3, "together": 2}, {"dealt": 3, "together": 3}, {"dealt": 3, "together": 0}, {"dealt": 3, "together": 1}], [{"dealt": 3, "together": 0}, {"dealt": 3, "together": 0}, {"dealt": 3, "together": 3}, {"dealt": 3, "together": 2}], [{"dealt": 3, "together": 0}, {"dealt": 3, "together": 1}, {"dealt": 3, "together": 2}, {"dealt": 3, "together": 3}]]}, "menu": {"agreement": 40, "headings": ["Tax", "Tax", "Benefits", "Benefits"], "is_edited": false, "has_cleaning_changed": true, "struck_headings": [], "suggestions": {"Tax": [{"heading": "Taxes", "people": 3, "score": 4500}, {"heading": "Home", "people": 1, "score": 333}], "Benefits": [{"heading": "Benefits", "people": 2, "score": 2500}, {"heading": "Home", "people": 1, "score": 333}]}}, "names": [{"heading": "Taxes", "people": 3, "members": ["Tax"], "is_struck": false}, {"heading": "Benefits", "people": 2, "members": [], "is_struck": false}, {"heading": "Home", "people": 1, "members": [], "is_struck": false}, {"heading": "Other", "people": 1, "members": [], "is_struck": true}], "sorts": [{"number": 1, "pile_count": 2, "piles": [{"name": "Taxes", "cards": [0, 1]}, {"name": "Other", "cards": [2, 3]}], "is_left_out": false}, {"number": 2, "pile_count": 2, "piles": [{"name": "Tax", "cards": [0, 1]}, {"name": "Benefits", "cards": [2, 3]}], "is_left_out": false}, {"number": 3, "pile_count": 1, "piles": [{"name": "stuff", "cards": [0, 1, 2, 3]}], "is_left_out": true}, {"number": 4, "pile_count": 3, "piles": [{"name": "Tax", "cards": [0]}, {"name": "Home", "cards": [1, 3]}, {"name": "Benefits", "cards": [2]}], "is_left_out": false}]}, "open_id": "0664905865aab07caf457464e0224d9d", "sort": {"hand": [1, 2, 3, 0], "piles": [{"id": "Tax", "name": "Tax", "cards": [0, 1]}, {"id": "Benefits", "name": "Benefits", "cards": [2]}], "is_handed_in": false}}
