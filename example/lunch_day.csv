start,start_time,finish,finish_by,rest_minutes,max_minutes_between_rests,lunch_minutes,lunch_from,lunch_until
Station,10:00,Harbour,14:30,15,75,45,12:00,14:00
