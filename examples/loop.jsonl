{"op":"label","name":"top"}
{"op":"new","to":"box"}
{"op":"store","object":"box","field":"item","value":6}
{"op":"load","to":"n","object":"box","field":"item"}
{"op":"div","to":"share","left":42,"right":"n"}
{"op":"store","object":"box","field":"item","value":0}
{"op":"input","to":"again"}
{"op":"branch","if":"again","label":"top"}
{"op":"return","value":"share"}
