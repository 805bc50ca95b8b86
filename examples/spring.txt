# A small evening that uses every kind of line.

evening: Hillside School parent evening, 18 March
  hours: 17:00-19:00
  minutes: 10
  walking: 3
  step: 1
  separation: 10
  arrive early: 15

walk: 1
  from: A1, A2, A3
  to: A1, A2, A3

walk: 6
  from: Gym
  to: A1, A2, A3, Lab

teacher: Ms Okafor
  room: A1

teacher: Mr Bell
  room: A2
  free: 17:00-17:50, 18:10-19:00

teacher: Mrs Ito
  room: A3

teacher: Dr Sato
  room: Lab
  minutes: 15
  free: 17:00-18:00

teacher: Coach Reid
  room: Gym
  minutes: 5
  free: 18:00-19:00

interpreter: Amal Karim
  speaks: Arabic, French
  free: 17:00-18:30

interpreter: Rosa Vega
  speaks: Spanish

family: Nguyen
  Linh sees: Ms Okafor, Dr Sato
  Minh sees: Mr Bell
  An sees: Mrs Ito, Coach Reid

family: Haddad
  language: Arabic
  Nour sees: Ms Okafor, Mr Bell
  Sami sees: Dr Sato

family: Diallo
  language: French
  free: 17:30-19:00
  Awa sees: Mrs Ito, Mr Bell

family: Morales
  language: Spanish
  free: 18:00-19:00
  Ana sees: Ms Okafor, Dr Sato
  Leo sees: Mrs Ito

family: Carter (Jo)
  apart from: Carter (Sam)
  Ellie sees: Ms Okafor, Mr Bell, Dr Sato

family: Carter (Sam)
  Ellie sees: Ms Okafor, Mr Bell, Coach Reid

family: Novak
  free: 17:00-18:00
  Petra sees: Ms Okafor, Mrs Ito
  Jan sees: Mr Bell, Dr Sato
