{"op":"call","to":"empty","function":"box","args":[null]}
{"op":"call","to":"full","function":"box","args":[6]}
{"op":"load","to":"n","object":"full","field":"item"}
{"op":"mul","to":"n","left":"n","right":7}
{"op":"return","value":"n"}
{"op":"function","name":"box","params":["item"]}
{"op":"new","to":"made","fields":{"item":"item"}}
{"op":"return","value":"made"}
