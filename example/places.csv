name,seating,interest,visit_minutes,slots,lunch
Station,no,,,,
Market Square,yes,4,15,,yes
Cathedral,no,8,30,,
Clock Tower,no,9,25,9:20 11:20,
Rose Garden,yes,,,,yes
Castle,no,10,50,10:00 11:30,
Print Museum,yes,6,45,10:30 12:00,
Old Bridge,no,3,10,,
Harbour,yes,,,,
