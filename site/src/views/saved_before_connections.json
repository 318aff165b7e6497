{"draft":{"title":"Meals and lodging on government travel","definitions":{"breakfast":{"from":300,"to":600},"lunch":{"from":660,"to":840},"dinner":{"from":1020,"to":1320},"night":{"from":1500,"to":1740},"same_meal_hours":9},"clauses":[{"rule":{"cutoff":{"end":"departure","scope":"breakfast","time":420}},"is_on":true},{"rule":{"cutoff":{"end":"departure","scope":"lunch","time":720}},"is_on":true},{"rule":{"cutoff":{"end":"homecoming","scope":"lunch","time":780}},"is_on":true},{"rule":{"cutoff":{"end":"homecoming","scope":"dinner","time":1140}},"is_on":true},{"rule":{"minimum_away":{"scope":"meals","hours":6.0,"period":"trip"}},"is_on":true},{"rule":{"minimum_away":{"scope":"lodging","hours":12.0,"period":"trip"}},"is_on":true},{"rule":{"rates":{"area":"anywhere","breakfast":35.00,"lunch":45.00,"dinner":75.00,"night":260.00}},"is_on":true},{"rule":{"rates":{"area":{"region":"provinces"},"breakfast":25.00,"lunch":28.00,"dinner":57.00,"night":190.00}},"is_on":true},{"rule":{"rates":{"area":{"region":"territories"},"breakfast":32.00,"lunch":40.00,"dinner":96.00,"night":300.00}},"is_on":true},{"rule":{"rates":{"area":{"city":"vancouver"},"night":240.00}},"is_on":true},{"rule":{"long_stay":{"scope":"everything","from_day":31,"percent":75}},"is_on":true},{"rule":{"provision":{"scope":"everything","treatment":"not_paid"}},"is_on":true},{"rule":{"provision":{"scope":"breakfast","treatment":{"share":20}}},"is_on":true}]},"baseline":{"title":"Meals and lodging on government travel","definitions":{"breakfast":{"from":300,"to":600},"lunch":{"from":660,"to":840},"dinner":{"from":1020,"to":1320},"night":{"from":1500,"to":1740},"same_meal_hours":9},"clauses":[{"rule":{"cutoff":{"end":"departure","scope":"breakfast","time":420}},"is_on":true},{"rule":{"cutoff":{"end":"departure","scope":"lunch","time":720}},"is_on":true},{"rule":{"cutoff":{"end":"homecoming","scope":"lunch","time":780}},"is_on":true},{"rule":{"cutoff":{"end":"homecoming","scope":"dinner","time":1140}},"is_on":true},{"rule":{"minimum_away":{"scope":"meals","hours":6.0,"period":"trip"}},"is_on":true},{"rule":{"minimum_away":{"scope":"lodging","hours":12.0,"period":"trip"}},"is_on":true},{"rule":{"rates":{"area":"anywhere","breakfast":35.00,"lunch":45.00,"dinner":75.00,"night":260.00}},"is_on":true},{"rule":{"rates":{"area":{"region":"provinces"},"breakfast":25.00,"lunch":28.00,"dinner":57.00,"night":190.00}},"is_on":true},{"rule":{"rates":{"area":{"region":"territories"},"breakfast":32.00,"lunch":40.00,"dinner":96.00,"night":300.00}},"is_on":true},{"rule":{"rates":{"area":{"city":"vancouver"},"night":240.00}},"is_on":true},{"rule":{"long_stay":{"scope":"everything","from_day":31,"percent":75}},"is_on":true},{"rule":{"provision":{"scope":"everything","treatment":"not_paid"}},"is_on":true},{"rule":{"provision":{"scope":"breakfast","treatment":{"share":20}}},"is_on":true}]},"trips":[{"id":1,"name":"Conference in Vancouver","itinerary":{"home":"ottawa","legs":[{"to":"vancouver","departs":30034810,"arrives":30035130},{"to":"ottawa","departs":30038105,"arrives":30038385}]},"provided":[{"date":20858,"item":"lunch"},{"date":20859,"item":"breakfast"}]},{"id":2,"name":"A day in Montréal","itinerary":{"home":"ottawa","legs":[{"to":"montreal","departs":30046395,"arrives":30046515},{"to":"ottawa","departs":30046640,"arrives":30046760}]},"provided":[]},{"id":3,"name":"The clocks go forward","itinerary":{"home":"ottawa","legs":[{"to":"toronto","departs":30083100,"arrives":30083170},{"to":"ottawa","departs":30083730,"arrives":30083800}]},"provided":[]},{"id":4,"name":"Overnight to Brussels","itinerary":{"home":"ottawa","legs":[{"to":"brussels","departs":30126210,"arrives":30126735},{"to":"ottawa","departs":30129640,"arrives":30130145}]},"provided":[{"date":20920,"item":"dinner"}]},{"id":5,"name":"Across the date line","itinerary":{"home":"ottawa","legs":[{"to":"vancouver","departs":30055620,"arrives":30055940},{"to":"sydney","departs":30056055,"arrives":30056985},{"to":"vancouver","departs":30060030,"arrives":30060870},{"to":"ottawa","departs":30061170,"arrives":30061450}]},"provided":[]},{"id":6,"name":"Five weeks in Iqaluit","itinerary":{"home":"ottawa","legs":[{"to":"iqaluit","departs":30155690,"arrives":30155885},{"to":"ottawa","departs":30206520,"arrives":30206710}]},"provided":[]}]}
