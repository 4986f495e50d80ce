sprite Kiwi

when green flag clicked
forever
  next costume
end
broadcast [go v]

sprite Tūī

when I receive [go v]
set [ready v] to (1)

when green flag clicked
wait until <(ready) = (1)>
move (10) steps
