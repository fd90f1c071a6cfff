record,type,field
HOP,Dry Hop,FORM
HOP,USE=Aroma,ORIGIN
MASH_STEP,Temperature,RAMP_TIME
MASH_STEP,Decoction,DECOCTION_AMT
