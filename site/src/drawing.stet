// A line drawing for each kind of bone, like a plate in a monograph.
import /share/bone { Shape }

pub view Drawing(shape: Shape) {
  <svg class="drawing" viewBox="0 0 200 120" role="img" aria-label="Drawing: {shape.label}">
    match shape {
      :skull => <Skull/>
      :jaw => <Jaw/>
      :tooth => <Tooth/>
      :vertebra => <Vertebra/>
      :limb => <Limb/>
      :claw => <Claw/>
    }
  </svg>
}

view Skull() {
  <path class="enamel" d="M23 74C19 86 23 97 31 103C36 95 38 86 38 76Z"/>
  <path class="enamel" d="M42 78L45 88L50 78ZM56 78L58 92L70 89L85 93L90 78Z"/>
  <path d="M18 66C18 54 30 47 46 42C62 37 74 26 98 24C124 22 152 24 174 34C184 40 184 52 180 62C178 72 173 79 165 80L154 74C142 86 118 88 100 80L88 82L40 80C28 80 18 76 18 66Z"/>
  <path class="hollow" d="M70 52C72 42 90 39 95 49C98 60 88 66 79 64C73 63 69 58 70 52Z"/>
  <path class="hollow" d="M104 47C118 39 144 41 156 53C149 67 123 74 105 66C109 60 108 53 104 47Z"/>
  <path class="hollow" d="M21 62C23 55 30 51 36 50C35 58 30 64 21 66Z"/>
  <path class="line" d="M98 31C120 28 150 30 170 40M48 46C50 56 47 66 42 74M166 62L169 68"/>
}

view Jaw() {
  <path class="enamel" d="M40 70C28 64 16 55 8 44C22 47 38 53 50 62Z"/>
  <path
    class="enamel"
    d="M70 66V54L75 50L80 54L85 50L88 54V66ZM91 66V53L96 49L100 53L105 49L109 53V66ZM112 66V52L117 48L121 52L126 48L130 52V66Z"
  />
  <path d="M36 66C40 58 48 58 54 62C60 66 66 64 70 63L130 61C138 50 138 28 150 14C158 10 163 16 162 24C162 32 166 37 173 35C180 28 191 33 187 43C180 52 178 64 184 78C184 92 164 102 140 102C106 104 70 98 52 86C44 81 36 74 36 66Z"/>
  <path class="hollow" d="M147 54C152 46 164 47 167 56C170 68 166 80 156 82C146 80 142 64 147 54Z"/>
  <ellipse class="hollow" cx="66" cy="77" rx="3" ry="2"/>
  <path class="line" d="M78 88C98 94 122 95 142 93"/>
}

view Tooth() {
  <path d="M66 58C66 78 70 100 78 110C86 112 88 96 92 82C95 74 105 74 108 82C112 96 114 112 122 110C130 100 134 78 134 58Z"/>
  <path
    class="enamel"
    d="M62 50C60 38 68 22 78 12C86 16 92 28 100 34C108 28 114 16 122 12C132 22 140 38 138 50C138 62 122 65 100 64C78 65 62 62 62 50Z"
  />
  <path
    class="line"
    d="M78 20C76 30 76 40 79 50M122 20C124 30 124 40 121 50M100 40V55M76 74L79 94M124 74L121 94"
  />
}

view Vertebra() {
  <path d="M95 10C98 6 102 6 105 10L109 38C116 42 122 48 128 50L160 44C168 46 168 54 161 57L126 70L74 70L39 57C32 54 32 46 40 44L72 50C78 48 84 42 91 38Z"/>
  <path d="M100 68C116 64 132 72 132 88C132 104 116 112 100 112C84 112 68 104 68 88C68 72 84 64 100 68Z"/>
  <path class="hollow" d="M100 45C107 48 113 55 111 61C104 63 96 63 89 61C87 55 93 48 100 45Z"/>
  <path
    class="line"
    d="M100 76C112 73 123 78 123 89C123 99 112 104 100 104C88 104 77 99 77 89C77 78 88 73 100 76M100 16V34"
  />
}

view Limb() {
  <path d="M14 68C8 60 14 50 24 52C22 42 30 34 40 39C46 42 48 50 58 52C88 55 122 52 148 46C158 43 162 33 173 33C186 34 188 47 181 54C190 60 188 76 175 76C165 76 160 67 148 66C118 66 88 69 60 72C50 74 46 85 33 86C22 86 15 78 14 68Z"/>
  <path
    class="line"
    d="M24 52C30 54 34 58 34 65M181 54C176 54 171 55 167 58M66 62C90 61 114 60 136 57"
  />
  <ellipse class="hollow" cx="160" cy="53" rx="3" ry="2"/>
}

view Claw() {
  <path class="enamel" d="M128 26C84 18 36 44 22 100C48 70 84 62 124 74Z"/>
  <path d="M116 24C132 18 156 22 170 32C166 44 166 56 176 68C172 82 160 96 144 96C130 94 124 84 114 76C106 60 106 40 116 24Z"/>
  <path class="line" d="M102 40C76 41 54 54 40 74M158 36C154 48 156 60 162 70"/>
  <ellipse class="hollow" cx="140" cy="80" rx="4" ry="3"/>
}
