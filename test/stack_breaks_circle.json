{"targets":[{"isStage":true,"name":"Stage","variables":{},"lists":{},"broadcasts":{"m-start":"start"},"blocks":{},"comments":{},"costumes":[],"sounds":[]},{"isStage":false,"name":"Kaka","variables":{},"lists":{},"broadcasts":{},"blocks":{"k1":{"opcode":"looks_hide","next":null,"parent":null,"inputs":{},"fields":{},"shadow":false,"topLevel":true,"x":0,"y":0},"k2":{"opcode":"event_broadcast","next":null,"parent":null,"inputs":{"BROADCAST_INPUT":[1,[11,"start","m-start"]]},"fields":{},"shadow":false,"topLevel":true,"x":0,"y":100},"k3":{"opcode":"event_whenbroadcastreceived","next":"k4","parent":null,"inputs":{},"fields":{"BROADCAST_OPTION":["start","m-start"]},"shadow":false,"topLevel":true,"x":0,"y":200},"k4":{"opcode":"motion_movesteps","next":"k5","parent":"k3","inputs":{"STEPS":[1,[4,"10"]]},"fields":{},"shadow":false,"topLevel":false},"k5":{"opcode":"event_broadcast","next":null,"parent":"k4","inputs":{"BROADCAST_INPUT":[1,[11,"start","m-start"]]},"fields":{},"shadow":false,"topLevel":false}},"comments":{},"costumes":[],"sounds":[]}],"monitors":[],"extensions":[],"meta":{"semver":"3.0.0"}}