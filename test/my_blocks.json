{"targets":[{"isStage":true,"name":"Stage","variables":{},"lists":{},"broadcasts":{"m-go":"go"},"blocks":{},"comments":{},"costumes":[],"sounds":[]},{"isStage":false,"name":"Weka","variables":{},"lists":{},"broadcasts":{},"blocks":{"w1":{"opcode":"event_whenflagclicked","next":"w2","parent":null,"inputs":{},"fields":{},"shadow":false,"topLevel":true,"x":0,"y":0},"w2":{"opcode":"procedures_call","next":null,"parent":"w1","inputs":{},"fields":{},"shadow":false,"topLevel":false,"mutation":{"tagName":"mutation","children":[],"proccode":"jump","argumentids":"[]","warp":"false"}},"w3":{"opcode":"procedures_definition","next":"w4","parent":null,"inputs":{"custom_block":[1,"w5"]},"fields":{},"shadow":false,"topLevel":true,"x":0,"y":200},"w5":{"opcode":"procedures_prototype","next":null,"parent":"w3","inputs":{},"fields":{},"shadow":true,"topLevel":false,"mutation":{"tagName":"mutation","children":[],"proccode":"jump","argumentids":"[]","warp":"false","argumentnames":"[]","argumentdefaults":"[]"}},"w4":{"opcode":"event_broadcast","next":null,"parent":"w3","inputs":{"BROADCAST_INPUT":[1,[11,"go","m-go"]]},"fields":{},"shadow":false,"topLevel":false},"w6":{"opcode":"event_whenbroadcastreceived","next":"w7","parent":null,"inputs":{},"fields":{"BROADCAST_OPTION":["go","m-go"]},"shadow":false,"topLevel":true,"x":0,"y":400},"w7":{"opcode":"looks_show","next":null,"parent":"w6","inputs":{},"fields":{},"shadow":false,"topLevel":false}},"comments":{},"costumes":[],"sounds":[]}],"monitors":[],"extensions":[],"meta":{"semver":"3.0.0"}}