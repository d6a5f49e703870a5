title: Heights of 51 pupils
variable: Height (cm)

135-140   4
140-145   7
145-150   18
150-155   11
155-160   6
160-165   5
