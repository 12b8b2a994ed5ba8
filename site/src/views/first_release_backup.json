{"player":{"inputs":[[2,{"name":"Sip","source":"sip","effort":"easy","can_hold":true}],[3,{"name":"Puff","source":"puff","effort":"easy","can_hold":false}],[5,{"name":"Lip","source":"other","effort":"tiring","can_hold":true}]],"pairs":[],"habits":[],"layer_limit":3},"games":[{"name":"Old","modes":[{"name":"Test","actions":[[1,{"name":"Jump","gesture":"tap","frequency":"often","may_toggle":true,"is_on_every_layer":false,"feels_like":""}]],"combinations":[],"pins":[[{"action":1},2],["pause",5]]}]}],"chosen_game":0,"chosen_mode":0}
