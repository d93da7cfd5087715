from,to,minutes
Station,Market Square,8
Market Square,Clock Tower,4
Market Square,Cathedral,6
Clock Tower,Cathedral,5
Cathedral,Rose Garden,4
Rose Garden,Castle,12
Castle,Rose Garden,7
Market Square,Print Museum,7
Rose Garden,Old Bridge,6
Print Museum,Old Bridge,5
Old Bridge,Harbour,6
