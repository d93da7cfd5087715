start,start_time,finish,finish_by,rest_minutes,max_minutes_between_rests,early_minutes
Station,9:00,Harbour,13:00,15,75,5
