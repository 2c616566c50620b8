# Fire Crew Rest Forecast

An HTTP service on Postgres that follows each firefighter's duty across crews and incidents, to
predict when a whole crew must stand down.
