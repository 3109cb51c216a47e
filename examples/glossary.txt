# Japanese = English, with | between other spellings
アーム = arm
減速機 = reducer | reduction gear
グリース | グリス = grease
電源 = power
ボルト = bolt
モータ = motor
