{"targets":[{"isStage":true,"name":"Stage","variables":{"v-score":["score",0],"v-timer":["timer",12],"v-door":["door","shut"],"v-wind":["wind",3]},"lists":{},"broadcasts":{"m-go":"go"},"blocks":{"s1":{"opcode":"event_whenflagclicked","next":"s2","parent":null,"inputs":{},"fields":{},"shadow":false,"topLevel":true,"x":40,"y":40},"s2":{"opcode":"data_setvariableto","next":"s3","parent":"s1","inputs":{"VALUE":[1,[10,"30"]]},"fields":{"VARIABLE":["timer","v-timer"]},"shadow":false,"topLevel":false},"s3":{"opcode":"control_repeat_until","next":"s4","parent":"s2","inputs":{"CONDITION":[2,"s5"],"SUBSTACK":[2,"s6"]},"fields":{},"shadow":false,"topLevel":false},"s5":{"opcode":"operator_equals","next":null,"parent":"s3","inputs":{"OPERAND1":[3,[12,"timer","v-timer"],[10,""]],"OPERAND2":[1,[10,"0"]]},"fields":{},"shadow":false,"topLevel":false},"s6":{"opcode":"control_wait","next":"s7","parent":"s3","inputs":{"DURATION":[1,[5,"1"]]},"fields":{},"shadow":false,"topLevel":false},"s7":{"opcode":"data_changevariableby","next":null,"parent":"s6","inputs":{"VALUE":[1,[4,"-1"]]},"fields":{"VARIABLE":["timer","v-timer"]},"shadow":false,"topLevel":false},"s4":{"opcode":"control_stop","next":null,"parent":"s3","inputs":{},"fields":{"STOP_OPTION":["all",null]},"shadow":false,"topLevel":false,"mutation":{"tagName":"mutation","children":[],"hasnext":"false"}}},"comments":{},"costumes":[],"sounds":[]},{"isStage":false,"name":"Kea","variables":{"v-speed":["speed","5"]},"lists":{},"broadcasts":{},"blocks":{"k1":{"opcode":"event_whenkeypressed","next":"k2","parent":null,"inputs":{},"fields":{"KEY_OPTION":["space",null]},"shadow":false,"topLevel":true,"x":30,"y":400},"k2":{"opcode":"control_create_clone_of","next":"k3","parent":"k1","inputs":{"CLONE_OPTION":[1,"k5"]},"fields":{},"shadow":false,"topLevel":false},"k5":{"opcode":"control_create_clone_of_menu","next":null,"parent":"k2","inputs":{},"fields":{"CLONE_OPTION":["_myself_",null]},"shadow":true,"topLevel":false},"k3":{"opcode":"control_if","next":"k4","parent":"k2","inputs":{},"fields":{},"shadow":false,"topLevel":false},"k4":{"opcode":"event_broadcast","next":null,"parent":"k3","inputs":{"BROADCAST_INPUT":[1,[11,"go","m-go"]]},"fields":{},"shadow":false,"topLevel":false},"k6":{"opcode":"event_whenbroadcastreceived","next":"k7","parent":null,"inputs":{},"fields":{"BROADCAST_OPTION":["go","m-go"]},"shadow":false,"topLevel":true,"x":500,"y":60},"k7":{"opcode":"looks_say","next":null,"parent":"k6","inputs":{"MESSAGE":[3,"k8",[10,""]]},"fields":{},"shadow":false,"topLevel":false},"k8":{"opcode":"operator_join","next":null,"parent":"k7","inputs":{"STRING1":[1,[10,"Score: "]],"STRING2":[3,[12,"score","v-score"],[10,""]]},"fields":{},"shadow":false,"topLevel":false},"k9":{"opcode":"event_whenflagclicked","next":"k10","parent":null,"inputs":{},"fields":{},"shadow":false,"topLevel":true,"x":30,"y":60},"k10":{"opcode":"control_forever","next":null,"parent":"k9","inputs":{"SUBSTACK":[2,"k11"]},"fields":{},"shadow":false,"topLevel":false},"k11":{"opcode":"control_if_else","next":null,"parent":"k10","inputs":{"CONDITION":[2,"k12"],"SUBSTACK":[2,"k14"],"SUBSTACK2":[2,"k15"]},"fields":{},"shadow":false,"topLevel":false},"k12":{"opcode":"sensing_touchingobject","next":null,"parent":"k11","inputs":{"TOUCHINGOBJECTMENU":[1,"k13"]},"fields":{},"shadow":false,"topLevel":false},"k13":{"opcode":"sensing_touchingobjectmenu","next":null,"parent":"k12","inputs":{},"fields":{"TOUCHINGOBJECTMENU":["_edge_",null]},"shadow":true,"topLevel":false},"k14":{"opcode":"data_setvariableto","next":null,"parent":"k11","inputs":{"VALUE":[1,[10,"open"]]},"fields":{"VARIABLE":["door","v-door"]},"shadow":false,"topLevel":false},"k15":{"opcode":"motion_movesteps","next":null,"parent":"k11","inputs":{"STEPS":[3,[12,"speed","v-speed"],[4,"10"]]},"fields":{},"shadow":false,"topLevel":false},"k16":{"opcode":"motion_xposition","next":null,"parent":null,"inputs":{},"fields":{},"shadow":false,"topLevel":true,"x":700,"y":10},"k99":[12,"score","v-score",700,90]},"comments":{"c1":{"blockId":null,"x":700,"y":200,"width":200,"height":200,"minimized":false,"text":"ask about this"}},"costumes":[],"sounds":[]},{"isStage":false,"name":"Rock","variables":{},"lists":{},"broadcasts":{},"blocks":{},"comments":{},"costumes":[],"sounds":[]}],"monitors":[{"id":"v-wind","mode":"slider","opcode":"data_variable","params":{"VARIABLE":"wind"},"spriteName":null,"value":3,"x":5,"y":5,"visible":false,"sliderMin":0,"sliderMax":100,"isDiscrete":true}],"extensions":[],"meta":{"semver":"3.0.0"}}