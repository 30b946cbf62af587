{"to":"n","op":"input"}
{"to":"e","op":"new","fields":{"tag":1,"size":4}}
{"op":"branch","label":"got","if":"n"}
{"to":"e","op":"new","fields":{"tag":2}}
{"op":"label","name":"got"}
{"to":"t","op":"load","field":"tag","object":"e"}
{"to":"c","op":"equal","left":"t","right":1}
{"op":"branch","label":"sized","if":"c"}
{"op":"return","value":"e"}
{"op":"label","name":"sized"}
{"to":"x","op":"load","field":"size","object":"e"}
{"to":"x","op":"mul","left":"x","right":"x"}
{"op":"return","value":"x"}
