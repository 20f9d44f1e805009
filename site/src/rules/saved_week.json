{"important":"mom","moves":[
{"send":["boss",["sorry","id_hate_to","promise_anything","dont_hate_me"]]},
{"send":["mom",["sorry","im_not","on_track","i_miss_you"]]},
{"send":["sweetheart",["hey_you","i_cant","be_there","i_miss_you"]]},
"sleep",
{"send":["boss",["sorry","im_not","complaining","kind_regards"]]},
{"send":["mom",["between_us","id_hate_to","promise_anything","i_miss_you"]]},
{"send":["sweetheart",["hey_you","im_not","complaining","i_mean_it"]]},
"sleep",
{"send":["boss",["dont_be_mad","i_cant","be_there","sorry_again"]]},
{"send":["mom",["look","im_not","taking_questions","i_miss_you"]]},
{"send":["sweetheart",["between_us","i_wont","promise_anything","i_miss_you"]]},
"sleep",
{"send":["boss",["to_be_clear","im_not","taking_questions","dont_hate_me"]]},
{"send":["mom",["between_us","i_cant","be_there","i_miss_you"]]},
{"send":["sweetheart",["honestly","i_admit","nothing","i_miss_you"]]},
"sleep",
{"send":["boss",["to_be_clear","i_admit","nothing","sorry_again"]]},
{"send":["mom",["between_us","im_not","taking_questions","i_miss_you"]]},
{"send":["sweetheart",["to_be_clear","i_need","a_night_off","i_miss_you"]]},
"sleep",
{"send":["boss",["with_respect","i_wont","promise_anything","dont_hate_me"]]},
{"send":["mom",["honestly","i_admit","nothing","i_miss_you"]]},
{"send":["sweetheart",["look","im_not","taking_questions","i_miss_you"]]},
"sleep",
{"send":["mom",["between_us","i_wont","promise_anything","i_miss_you"]]},
{"send":["mom",["honestly","im_not","okay","i_miss_you"]]}
],"told":["mom"]}
