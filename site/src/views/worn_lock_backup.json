{"player":{"inputs":[[1,{"name":"Mouth joystick","source":"joystick","effort":"easy","can_hold":true}],[2,{"name":"Soft puff","source":"puff","effort":"easy","can_hold":true}],[3,{"name":"Soft sip","source":"sip","effort":"easy","can_hold":true}],[4,{"name":"Head switch","source":"head","effort":"moderate","can_hold":true}],[5,{"name":"Hard puff","source":"puff","effort":"moderate","can_hold":false}],[6,{"name":"Hard sip","source":"sip","effort":"moderate","can_hold":false}],[7,{"name":"Side sip","source":"sip","effort":"moderate","can_hold":false}],[8,{"name":"Side puff","source":"puff","effort":"tiring","can_hold":false}]],"pairs":[[1,2],[1,3],[1,5],[1,4],[4,3],[4,5],[4,6]],"habits":[{"name":"Move","input":1},{"name":"Attack","input":2},{"name":"Confirm","input":2},{"name":"Jump","input":3},{"name":"Back","input":3},{"name":"Aim","input":4},{"name":"Sprint","input":5},{"name":"Use","input":6},{"name":"Next layer","input":7},{"name":"Pause","input":8}],"layer_limit":3},"games":[{"name":"Emberfall","modes":[{"name":"On foot","actions":[[1,{"name":"Move","gesture":"steer","frequency":"constantly","may_toggle":true,"is_on_every_layer":false,"feels_like":""}],[2,{"name":"Attack","gesture":"tap","frequency":"constantly","may_toggle":true,"is_on_every_layer":false,"feels_like":""}],[3,{"name":"Jump","gesture":"tap","frequency":"often","may_toggle":true,"is_on_every_layer":false,"feels_like":""}],[4,{"name":"Lock on","gesture":"hold","frequency":"often","may_toggle":true,"is_on_every_layer":false,"feels_like":"Aim"}],[5,{"name":"Sprint","gesture":"hold","frequency":"often","may_toggle":true,"is_on_every_layer":false,"feels_like":""}],[6,{"name":"Use","gesture":"tap","frequency":"often","may_toggle":true,"is_on_every_layer":false,"feels_like":""}],[7,{"name":"Heal","gesture":"tap","frequency":"rarely","may_toggle":true,"is_on_every_layer":false,"feels_like":""}],[8,{"name":"Sneak","gesture":"hold","frequency":"rarely","may_toggle":true,"is_on_every_layer":false,"feels_like":""}],[9,{"name":"Map","gesture":"tap","frequency":"rarely","may_toggle":true,"is_on_every_layer":false,"feels_like":""}]],"combinations":[{"actions":[1,4,2]},{"actions":[1,3]},{"actions":[1,5]},{"actions":[1,8]}],"pins":[],"pinned_in_place":[],"in_place_unticked":[],"lock":{"layer_count":2,"pairings":[{"job":"pause","input":8,"layers":[0,1]},{"job":"next_layer","input":7,"layers":[0,1]},{"job":{"action":1},"input":1,"layers":[0,1]},{"job":{"action":2},"input":2,"layers":[0]},{"job":{"action":3},"input":3,"layers":[0]},{"job":{"action":5},"input":5,"layers":[0,1]},{"job":{"action":6},"input":6,"layers":[0,1]},{"job":{"action":7},"input":3,"layers":[1]},{"job":{"action":8},"input":2,"layers":[1]},{"job":{"action":9},"input":4,"layers":[1]}],"toggles":[{"action":5}],"has_changed":true}},{"name":"On horseback","actions":[[1,{"name":"Ride","gesture":"steer","frequency":"constantly","may_toggle":true,"is_on_every_layer":false,"feels_like":"Move"}],[2,{"name":"Gallop","gesture":"hold","frequency":"often","may_toggle":true,"is_on_every_layer":false,"feels_like":"Sprint"}],[3,{"name":"Jump","gesture":"tap","frequency":"often","may_toggle":true,"is_on_every_layer":false,"feels_like":""}],[4,{"name":"Attack","gesture":"tap","frequency":"often","may_toggle":true,"is_on_every_layer":false,"feels_like":""}],[5,{"name":"Dismount","gesture":"tap","frequency":"rarely","may_toggle":true,"is_on_every_layer":false,"feels_like":"Use"}]],"combinations":[{"actions":[1,2,3]},{"actions":[1,4]}],"pins":[],"pinned_in_place":[],"in_place_unticked":[],"lock":{"layer_count":1,"pairings":[{"job":"pause","input":8,"layers":[0]},{"job":{"action":1},"input":1,"layers":[0]},{"job":{"action":2},"input":4,"layers":[0]},{"job":{"action":3},"input":3,"layers":[0]},{"job":{"action":4},"input":2,"layers":[0]},{"job":{"action":5},"input":6,"layers":[0]}],"toggles":[],"has_changed":false}},{"name":"Menus","actions":[[1,{"name":"Cursor","gesture":"steer","frequency":"often","may_toggle":true,"is_on_every_layer":false,"feels_like":"Move"}],[2,{"name":"Confirm","gesture":"tap","frequency":"often","may_toggle":true,"is_on_every_layer":false,"feels_like":""}],[3,{"name":"Back","gesture":"tap","frequency":"often","may_toggle":true,"is_on_every_layer":true,"feels_like":""}],[4,{"name":"Next page","gesture":"tap","frequency":"rarely","may_toggle":true,"is_on_every_layer":false,"feels_like":""}]],"combinations":[],"pins":[],"pinned_in_place":[],"in_place_unticked":[],"lock":{"layer_count":1,"pairings":[{"job":"pause","input":8,"layers":[0]},{"job":{"action":1},"input":1,"layers":[0]},{"job":{"action":2},"input":2,"layers":[0]},{"job":{"action":3},"input":3,"layers":[0]},{"job":{"action":4},"input":4,"layers":[0]}],"toggles":[],"has_changed":false}}]},{"name":"Switchback Rally","modes":[{"name":"Driving","actions":[[1,{"name":"Steer","gesture":"steer","frequency":"constantly","may_toggle":true,"is_on_every_layer":false,"feels_like":"Move"}],[2,{"name":"Accelerate","gesture":"hold","frequency":"constantly","may_toggle":true,"is_on_every_layer":false,"feels_like":""}],[3,{"name":"Brake","gesture":"hold","frequency":"often","may_toggle":false,"is_on_every_layer":false,"feels_like":""}],[4,{"name":"Drift","gesture":"hold","frequency":"often","may_toggle":true,"is_on_every_layer":false,"feels_like":"Jump"}],[5,{"name":"Boost","gesture":"tap","frequency":"rarely","may_toggle":true,"is_on_every_layer":false,"feels_like":""}],[6,{"name":"Reset car","gesture":"tap","frequency":"rarely","may_toggle":true,"is_on_every_layer":false,"feels_like":"Use"}]],"combinations":[{"actions":[1,3]},{"actions":[1,2,4]},{"actions":[1,2,4,5]}],"pins":[],"pinned_in_place":[],"in_place_unticked":[]},{"name":"Menus","actions":[[1,{"name":"Cursor","gesture":"steer","frequency":"often","may_toggle":true,"is_on_every_layer":false,"feels_like":"Move"}],[2,{"name":"Confirm","gesture":"tap","frequency":"often","may_toggle":true,"is_on_every_layer":false,"feels_like":""}],[3,{"name":"Back","gesture":"tap","frequency":"often","may_toggle":true,"is_on_every_layer":true,"feels_like":""}],[4,{"name":"Next page","gesture":"tap","frequency":"rarely","may_toggle":true,"is_on_every_layer":false,"feels_like":""}]],"combinations":[],"pins":[],"pinned_in_place":[],"in_place_unticked":[]}]}],"chosen_game":0,"chosen_mode":0,"long_press_time":"one_second"}
