participant,fitted,held_out,drift,unlooked_drift,discount,noise,delay_ms,no_gaze_drift,no_gaze_noise,no_gaze_delay_ms,gain,gain_low,gain_high,better_model,sway_points,even_chosen,even_passed_over,even_undecided,favored_chosen,favored_passed_over,favored_undecided,warnings,bonus,lean,no_gaze_lean
ann,36,12,0.240798,0.0284871,0.118303,0.742425,420,0.13448,0.816414,420,-0.158238,-0.580001,0.263525,unclear,25.2062,17391,17803,1670,26683,8563,1618,,0.00027133,-0.04375,0
bob,36,12,0.246152,0.0604173,0.245447,0.674628,420,0.147822,0.759217,490,-0.0453993,-0.661643,0.570844,unclear,24.0153,17471,17504,1889,26324,8538,2002,,0.143673,0.259424,0.299072
