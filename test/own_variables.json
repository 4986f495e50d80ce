{"targets":[{"isStage":true,"name":"Stage","variables":{},"lists":{},"broadcasts":{},"blocks":{},"comments":{},"costumes":[],"sounds":[]},{"isStage":false,"name":"Kea","variables":{"ks":["speed","5"]},"lists":{},"broadcasts":{},"blocks":{"k1":{"opcode":"event_whenflagclicked","next":"k2","parent":null,"inputs":{},"fields":{},"shadow":false,"topLevel":true,"x":0,"y":0},"k2":{"opcode":"data_setvariableto","next":"k3","parent":"k1","inputs":{"VALUE":[1,[10,"5"]]},"fields":{"VARIABLE":["speed","ks"]},"shadow":false,"topLevel":false},"k3":{"opcode":"motion_movesteps","next":null,"parent":"k2","inputs":{"STEPS":[3,[12,"speed","ks"],[4,"10"]]},"fields":{},"shadow":false,"topLevel":false}},"comments":{},"costumes":[],"sounds":[]},{"isStage":false,"name":"Moa","variables":{"ms":["speed","2"]},"lists":{},"broadcasts":{},"blocks":{"m1":{"opcode":"event_whenflagclicked","next":"m2","parent":null,"inputs":{},"fields":{},"shadow":false,"topLevel":true,"x":0,"y":0},"m2":{"opcode":"data_setvariableto","next":"m3","parent":"m1","inputs":{"VALUE":[1,[10,"2"]]},"fields":{"VARIABLE":["speed","ms"]},"shadow":false,"topLevel":false},"m3":{"opcode":"control_wait_until","next":"m4","parent":"m2","inputs":{"CONDITION":[2,"m5"]},"fields":{},"shadow":false,"topLevel":false},"m5":{"opcode":"operator_equals","next":null,"parent":"m3","inputs":{"OPERAND1":[3,[12,"speed","ms"],[10,""]],"OPERAND2":[1,[10,"5"]]},"fields":{},"shadow":false,"topLevel":false},"m4":{"opcode":"looks_show","next":null,"parent":"m3","inputs":{},"fields":{},"shadow":false,"topLevel":false}},"comments":{},"costumes":[],"sounds":[]}],"monitors":[],"extensions":[],"meta":{"semver":"3.0.0"}}