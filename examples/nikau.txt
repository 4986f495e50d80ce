stage

when green flag clicked
set [lives v] to (3)
broadcast [strat v]

when green flag clicked
wait until <(lives) = (0)>
stop [all v]

sprite Wētā

when I receive [start v]
forever
  move (5) steps
  if <touching [Gumboot v]?> then
    change [lives v] by (-1)
  end
end

sprite Gumboot

when this sprite clicked
wait until <(door) = [open]>
broadcast [knock v]

when I receive [knock v]
set [door v] to [open]
