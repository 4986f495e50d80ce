{"targets":[{"isStage":true,"name":"Stage","variables":{"v-laps":["laps",3]},"lists":{},"broadcasts":{"m-lap":"lap"},"blocks":{},"comments":{},"costumes":[],"sounds":[]},{"isStage":false,"name":"Weka","variables":{},"lists":{},"broadcasts":{},"blocks":{"w1":{"opcode":"event_whenflagclicked","next":"w2","parent":null,"inputs":{},"fields":{},"shadow":false,"topLevel":true,"x":0,"y":0},"w2":{"opcode":"control_repeat_until","next":null,"parent":"w1","inputs":{"CONDITION":[2,"w3"],"SUBSTACK":[2,"w4"]},"fields":{},"shadow":false,"topLevel":false},"w3":{"opcode":"operator_equals","next":null,"parent":"w2","inputs":{"OPERAND1":[3,[12,"laps","v-laps"],[10,""]],"OPERAND2":[1,[10,"3"]]},"fields":{},"shadow":false,"topLevel":false},"w4":{"opcode":"motion_movesteps","next":"w5","parent":"w2","inputs":{"STEPS":[1,[4,"10"]]},"fields":{},"shadow":false,"topLevel":false},"w5":{"opcode":"event_broadcast","next":null,"parent":"w4","inputs":{"BROADCAST_INPUT":[1,[11,"lap","m-lap"]]},"fields":{},"shadow":false,"topLevel":false},"w6":{"opcode":"event_whenbroadcastreceived","next":"w7","parent":null,"inputs":{},"fields":{"BROADCAST_OPTION":["lap","m-lap"]},"shadow":false,"topLevel":true,"x":0,"y":300},"w7":{"opcode":"data_changevariableby","next":null,"parent":"w6","inputs":{"VALUE":[1,[4,"1"]]},"fields":{"VARIABLE":["laps","v-laps"]},"shadow":false,"topLevel":false}},"comments":{},"costumes":[],"sounds":[]}],"monitors":[],"extensions":[],"meta":{"semver":"3.0.0"}}