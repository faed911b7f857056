participant,fitted,held_out,drift,unlooked_drift,discount,noise,delay_ms,no_gaze_drift,no_gaze_noise,no_gaze_delay_ms,gain,gain_low,gain_high,better_model,sway_points,even_chosen,even_passed_over,even_undecided,favored_chosen,favored_passed_over,favored_undecided,warnings
ann,36,12,0.249484,0.0758205,0.303909,0.708648,390,0.141888,0.722964,210,0.121322,-0.204164,0.446807,unclear,17.8196,18059,17011,1794,24628,10338,1898,
bob,36,12,0.29131,0.0306334,0.105157,0.688771,390,0.152029,0.720474,240,-0.579848,-1.34892,0.189226,unclear,26.3319,18235,17267,1362,27942,7518,1404,
