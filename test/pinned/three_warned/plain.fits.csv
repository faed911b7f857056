participant,fitted,held_out,drift,unlooked_drift,discount,noise,delay_ms,no_gaze_drift,no_gaze_noise,no_gaze_delay_ms,gain,gain_low,gain_high,better_model,sway_points,even_chosen,even_passed_over,even_undecided,favored_chosen,favored_passed_over,favored_undecided,warnings
cy,30,10,0.299479,0.18999,0.634402,0.489894,100,0.323145,0.604372,260,0.477829,0.173052,0.782606,gaze,14.9089,15280,15424,16,19860,10853,7,delay_at_limit
dee,45,15,0.384681,0.193166,0.502146,0.666448,290,0.244622,0.711206,170,0.228307,-0.294421,0.751036,unclear,15.0087,22676,23404,0,29592,16488,0,stray_ratings no_gaze_stray_ratings
eve,30,10,0.029014,0.378311,13.0389,0.65766,410,0.248468,0.734131,380,0.056607,-0.0683611,0.181575,unclear,0.00976563,15367,15353,0,15370,15350,0,
