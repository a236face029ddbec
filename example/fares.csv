,役場,診療所,郵便局,小学校,上野,下野,温泉,奥山,駅
診療所,200
郵便局,200,200
小学校,200,200,200
上野,300,300,300,300
下野,300,300,300,200,200
温泉,500,500,500,500,300,400
奥山,600,500,600,600,400,400,200
駅,500,500,500,500,700,600,900,1000
