{"targets":[{"isStage":true,"name":"Stage","variables":{},"lists":{},"broadcasts":{"m-fly":"fly"},"blocks":{},"comments":{},"costumes":[],"sounds":[]},{"isStage":false,"name":"Tui","variables":{},"lists":{},"broadcasts":{},"blocks":{"t1":{"opcode":"motion_movesteps","next":"t2","parent":null,"inputs":{"STEPS":[1,[4,"10"]]},"fields":{},"shadow":false,"topLevel":true,"x":0,"y":0},"t2":{"opcode":"control_wait","next":null,"parent":"t1","inputs":{"DURATION":[1,[4,"1"]]},"fields":{},"shadow":false,"topLevel":false},"t3":{"opcode":"event_whenbroadcastreceived","next":"t4","parent":null,"inputs":{},"fields":{"BROADCAST_OPTION":["fly","m-fly"]},"shadow":false,"topLevel":true,"x":0,"y":100},"t4":{"opcode":"looks_show","next":null,"parent":"t3","inputs":{},"fields":{},"shadow":false,"topLevel":false},"t5":{"opcode":"looks_hide","next":null,"parent":null,"inputs":{},"fields":{},"shadow":false,"topLevel":true,"x":0,"y":200},"t6":{"opcode":"sensing_timer","next":null,"parent":null,"inputs":{},"fields":{},"shadow":false,"topLevel":true,"x":0,"y":300}},"comments":{},"costumes":[],"sounds":[]}],"monitors":[],"extensions":[],"meta":{"semver":"3.0.0"}}