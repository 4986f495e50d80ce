variable [speed v] is a slider

stage

when green flag clicked
set [score v] to (0)
set [time left v] to (30)
broadcast [get ready v] and wait
broadcast [play v]
repeat until <(time left) = (0)>
  wait (1) seconds
  change [time left v] by (-1)
end
if <(score) > (9)> then
  broadcast [win v] and wait
else
  stop [all v]
end

sprite Kea

when I receive [get ready v]
go to x: (0) y: (0)
say [Catch me!] for (2) seconds

when I receive [play v]
forever
  move (speed) steps
  if on edge, bounce
end

when this sprite clicked
change [score v] by (1)  // one point for each catch

when I receive [win v]
say (join [Ka rawe! ] (score)) for (2) seconds
stop [all v]
