minutes,wind_from,wind_speed,temperature
60,270,8,-24
60,275,11,-27
60,290,15,-30
60,315,20,-33
60,320,24,-36
60,280,17,-35
60,240,12,-32
60,230,7,-29
