from,to,reason
奥山,診療所,agreed with the clinic
上野,駅,agreed with the railway
