{"reader":"ann","episodes":[{"episode":"A","words":600,"owned_words":600,"outcome":"granted"},{"episode":"B","words":1400,"owned_words":400,"outcome":{"quoted":{"price":10,"kept":[{"passage":"wreck","tenure":"owned"}]}}},{"episode":"C","words":800,"owned_words":750,"outcome":"granted"}],"refunds":[{"purchase":"p3","withdrawn":{"part":250,"whole":1000},"coins":{"paid":2,"promotional":1}}]}
{"reader":"bo","episodes":[{"episode":"A","words":600,"owned_words":0,"outcome":{"quoted":{"price":6,"kept":[]}}},{"episode":"B","words":1400,"owned_words":0,"outcome":{"quoted":{"price":14,"kept":[{"passage":"island","tenure":{"rented_until":"2027-02-03T00:00:00.000Z"}}]}}},{"episode":"C","words":800,"owned_words":0,"outcome":{"quoted":{"price":8,"kept":[]}}}],"refunds":[]}
