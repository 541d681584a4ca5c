¥ætÜ::Öü—Œä;þ9D—÷¶pz%D† 7÷ŒµyÁÎ×–«È