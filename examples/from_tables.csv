material,length_m,speed_m_s,tolerance_percent
cast iron,60,1200,5
PVC,40,400,15
