material,length_m,speed_m_s
cast iron,60,1200
PVC,40,440
