{"targets":[{"isStage":true,"name":"Stage","variables":{},"lists":{},"broadcasts":{},"blocks":{},"comments":{},"costumes":[],"sounds":[]},{"isStage":false,"name":"Kea","variables":{},"lists":{},"broadcasts":{},"blocks":{"k1":{"opcode":"event_whenflagclicked","next":"k2","parent":null,"inputs":{},"fields":{},"shadow":false,"topLevel":true,"x":0,"y":0},"k2":{"opcode":"motion_movesteps","next":"k3","parent":"k1","inputs":{"STEPS":[1,[4,"1"]]},"fields":{},"shadow":false,"topLevel":false},"k3":{"opcode":"looks_show","next":"k2","parent":"k2","inputs":{},"fields":{},"shadow":false,"topLevel":false}},"comments":{},"costumes":[],"sounds":[]}],"monitors":[],"extensions":[],"meta":{"semver":"3.0.0"}}