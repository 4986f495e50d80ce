{"targets":[{"isStage":true,"name":"Stage","variables":{"v-7":["7",0]},"lists":{},"broadcasts":{},"blocks":{},"comments":{},"costumes":[],"sounds":[]},{"isStage":false,"name":"Kea","variables":{},"lists":{},"broadcasts":{},"blocks":{"k1":{"opcode":"event_whenthisspriteclicked","next":"k2","parent":null,"inputs":{},"fields":{},"shadow":false,"topLevel":true,"x":0,"y":0},"k2":{"opcode":"data_setvariableto","next":null,"parent":"k1","inputs":{"VALUE":[1,[10,":-]"]]},"fields":{"VARIABLE":["7","v-7"]},"shadow":false,"topLevel":false},"k3":{"opcode":"event_whenflagclicked","next":"k4","parent":null,"inputs":{},"fields":{},"shadow":false,"topLevel":true,"x":0,"y":200},"k4":{"opcode":"control_wait_until","next":"k5","parent":"k3","inputs":{"CONDITION":[2,"k6"]},"fields":{},"shadow":false,"topLevel":false},"k6":{"opcode":"operator_equals","next":null,"parent":"k4","inputs":{"OPERAND1":[3,[12,"7","v-7"],[10,""]],"OPERAND2":[1,[10,":-]"]]},"fields":{},"shadow":false,"topLevel":false},"k5":{"opcode":"looks_show","next":null,"parent":"k4","inputs":{},"fields":{},"shadow":false,"topLevel":false}},"comments":{},"costumes":[],"sounds":[]}],"monitors":[],"extensions":[],"meta":{"semver":"3.0.0"}}