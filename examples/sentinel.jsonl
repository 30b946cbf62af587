{"op":"new","to":"end"}
{"op":"set","to":"h","value":"end"}
{"op":"label","name":"top"}
{"op":"input","to":"v"}
{"op":"new","to":"h","fields":{"v":"v","next":"h"}}
{"op":"input","to":"g"}
{"op":"branch","if":"g","label":"top"}
{"op":"set","to":"s","value":0}
{"op":"label","name":"walk"}
{"op":"equal","to":"c","left":"h","right":"end"}
{"op":"branch","if":"c","label":"out"}
{"op":"load","to":"v","object":"h","field":"v"}
{"op":"add","to":"s","left":"s","right":"v"}
{"op":"load","to":"h","object":"h","field":"next"}
{"op":"jump","label":"walk"}
{"op":"label","name":"out"}
{"op":"return","value":"s"}
