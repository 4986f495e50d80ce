{"targets":[{"isStage":true,"name":"Stage","variables":{},"lists":{},"broadcasts":{},"blocks":{},"comments":{},"costumes":[],"sounds":[]},{"isStage":false,"name":"Cat","variables":{},"lists":{},"broadcasts":{},"blocks":{"c1":{"opcode":"event_whenflagclicked","next":"c2","parent":null,"inputs":{},"fields":{},"shadow":false,"topLevel":true,"x":0,"y":0},"c2":{"opcode":"control_create_clone_of","next":null,"parent":"c1","inputs":{"CLONE_OPTION":[1,"c3"]},"fields":{},"shadow":false,"topLevel":false},"c3":{"opcode":"control_create_clone_of_menu","next":null,"parent":"c2","inputs":{},"fields":{"CLONE_OPTION":["Ball",null]},"shadow":true,"topLevel":false},"c4":{"opcode":"control_start_as_clone","next":"c5","parent":null,"inputs":{},"fields":{},"shadow":false,"topLevel":true,"x":0,"y":200},"c5":{"opcode":"motion_movesteps","next":null,"parent":"c4","inputs":{"STEPS":[1,[4,"10"]]},"fields":{},"shadow":false,"topLevel":false}},"comments":{},"costumes":[],"sounds":[]},{"isStage":false,"name":"Ball","variables":{},"lists":{},"broadcasts":{},"blocks":{},"comments":{},"costumes":[],"sounds":[]}],"monitors":[],"extensions":[],"meta":{"semver":"3.0.0"}}