from,to,trips
役場,駅,620
駅,役場,580
診療所,奥山,140
奥山,診療所,150
上野,診療所,310
診療所,上野,295
下野,小学校,400
小学校,下野,400
下野,診療所,45
駅,温泉,260
温泉,駅,240
奥山,役場,30
奥山,駅,12
上野,温泉,25
下野,温泉,18
上野,駅,40
郵便局,診療所,90
