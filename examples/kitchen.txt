# A made-up L-shaped kitchen, 6 m by 3.4 m, with points 200 mm apart. It falls toward the
# bottom right, and has a hump and a hollow. Heights are in tenths of a millimeter.
201 201 198 197 195 190 188 190 185 183 185 180 180 176 175 171 171 170 167 166 163 158 160 157 154 150 152 148 148 146 144
202 197 197 193 194 192 186 184 183 184 179 178 175 174 171 169 168 166 166 162 162 159 158 154 150 151 150 148 144 143 138
198 195 191 188 191 191 186 188 183 178 176 176 174 168 169 164 166 162 162 161 157 157 152 148 149 144 143 142 141 137 134
195 191 192 190 187 189 194 196 190 181 176 174 170 167 167 162 161 162 158 156 151 151 150 145 146 144 139 140 137 136 133
192 190 184 183 187 195 203 209 200 184 173 168 166 165 162 160 160 154 155 154 150 147 148 143 141 140 139 135 134 132 132
187 187 182 181 185 195 208 214 202 185 170 168 165 160 158 159 156 155 151 148 146 147 142 140 139 137 135 136 130 127 130
186 185 180 181 182 185 199 205 195 179 167 162 159 156 157 153 154 148 150 147 146 143 141 137 132 135 130 129 129 127 124
184 180 177 175 177 177 183 182 176 169 165 158 159 158 155 153 147 148 147 141 139 135 132 129 128 129 125 125 123 122 119
181 178 172 173 170 169 169 170 166 161 157 156 153 153 152 148 144 143 141 139 135 126 120 115 115 118 122 124 122 121 118
174 174 172 167 167 165 166 164 159 160 157 152 151 148 149 146 145 143 139 135 126 111 100  90  94 106 111 116 116 119 114
170 172 167 168 165 164 163 159 158 152 154 151 150 145 146 145 138 137 135 130 116  97  78  71  77  90 104 112 114 114 110
170 170 165 165 160 160 159 156 154 151 150 149 144 141 143 142 138 135 133 123 110  89  70  58  64  84 102 108 113 111 111
  x   x   x   x   x   x   x   x   x   x   x   x 142 141 138 138 136 132 129 124 113  92  75  66  69  83  98 108 110 110 108
  x   x   x   x   x   x   x   x   x   x   x   x 137 135 137 132 131 130 127 119 113 100  88  79  84  95 101 106 105 104 104
  x   x   x   x   x   x   x   x   x   x   x   x 135 136 135 131 129 124 124 120 117 109 101  95  98 101 102 107 105 101 103
  x   x   x   x   x   x   x   x   x   x   x   x 134 133 129 126 125 125 119 119 114 113 107 104 103 104 105 102 103  98  96
  x   x   x   x   x   x   x   x   x   x   x   x 130 127 127 125 121 119 120 114 116 113 111 106 105 104 103 103  99  95  96
  x   x   x   x   x   x   x   x   x   x   x   x 128 126 123 122 122 119 114 115 112 107 106 104 101 101 102  97  97  94  90
