{"targets":[{"isStage":true,"name":"Stage","variables":{},"lists":{},"broadcasts":{},"blocks":{},"comments":{},"costumes":[],"sounds":[]},{"isStage":false,"name":"Rua","variables":{},"lists":{},"broadcasts":{},"blocks":{"r1":{"opcode":"event_whenflagclicked","next":"r2","parent":null,"inputs":{},"fields":{},"shadow":false,"topLevel":true,"x":0,"y":0},"r2":{"opcode":"looks_show","next":null,"parent":"r1","inputs":{},"fields":{},"shadow":false,"topLevel":false},"r3":{"opcode":"looks_hide","next":null,"parent":null,"inputs":{},"fields":{},"shadow":false,"topLevel":true,"x":0,"y":100}},"comments":{},"costumes":[],"sounds":[]}],"monitors":[],"extensions":[],"meta":{"semver":"3.0.0"}}