// The units that manuals use: what each measures, its exact size, and how both languages spell it.
part proofs/units

import ./fraction { Fraction, Positive }

// Months are apart from other times, and radians from degrees, since neither converts exactly.
pub type Dimension =
  | count
  | ratio
  | length
  | area
  | volume
  | mass
  | force
  | torque
  | inertia
  | pressure
  | time
  | calendar_time
  | temperature
  | angle
  | radian_angle
  | speed
  | acceleration
  | turning_speed
  | turning_acceleration
  | radian_speed
  | flow
  | voltage
  | current
  | resistance
  | capacitance
  | charge
  | power
  | apparent_power
  | energy
  | frequency
  | sound
  | illuminance
  | data_size

// A unit is `times / per` of its dimension's base unit. The customary ones follow from their legal
// definitions: 1 in = 25.4 mm, 1 lb = 0.45359237 kg, and gravity is 9.80665 m/s².
//
// The spellings are for folded text, and the first is the one that reports show. Lower-case ones
// of three letters or more match in any case. A · stands for any way to write a product.
pub table Unit         | dimension: Dimension  | times: Positive        | per: Positive          | spellings: Str {
  number               | :count                | 1                      | 1                      | ""
  percent              | :ratio                | 1                      | 100                    | "%,percent,per cent,パーセント,%RH"
  tenth                | :ratio                | 1                      | 10                     | "割"
  ppm                  | :ratio                | 1                      | 1_000_000              | "ppm"

  nanometer            | :length               | 1                      | 1_000_000_000          | "nm,nanometer(s),ナノメートル"
  micrometer           | :length               | 1                      | 1_000_000              | "μm,um,micron(s),micrometer(s),ミクロン,マイクロメートル"
  millimeter           | :length               | 1                      | 1000                   | "mm,millimeter(s),millimetre(s),ミリメートル,ミリ"
  centimeter           | :length               | 1                      | 100                    | "cm,centimeter(s),centimetre(s),センチメートル,センチ"
  meter                | :length               | 1                      | 1                      | "m,meter(s),metre(s),メートル"
  kilometer            | :length               | 1000                   | 1                      | "km,kilometer(s),kilometre(s),キロメートル"
  inch                 | :length               | 254                    | 10_000                 | "in,inch,inches,インチ"
  foot                 | :length               | 3048                   | 10_000                 | "ft,foot,feet,フィート"

  square_millimeter    | :area                 | 1                      | 1_000_000              | "mm^2,square millimeter(s),平方ミリメートル"
  square_centimeter    | :area                 | 1                      | 10_000                 | "cm^2,square centimeter(s),平方センチメートル"
  square_meter         | :area                 | 1                      | 1                      | "m^2,square meter(s),平方メートル"
  milliliter           | :volume               | 1                      | 1000                   | "mL,ml,cc,cm^3,milliliter(s),millilitre(s),ミリリットル"
  liter                | :volume               | 1                      | 1                      | "L,l,liter(s),litre(s),リットル"
  cubic_meter          | :volume               | 1000                   | 1                      | "m^3,cubic meter(s),立方メートル"

  milligram            | :mass                 | 1                      | 1_000_000              | "mg,milligram(s),ミリグラム"
  gram                 | :mass                 | 1                      | 1000                   | "g,gram(s),グラム"
  kilogram             | :mass                 | 1                      | 1                      | "kg,Kg,KG,kilogram(s),キログラム,キロ"
  tonne                | :mass                 | 1000                   | 1                      | "t,tonne(s),metric ton(s),トン"
  ounce                | :mass                 | 45_359_237             | 1_600_000_000          | "oz,ounce(s),オンス"
  pound                | :mass                 | 45_359_237             | 100_000_000            | "lb,lbs,pound(s),ポンド"

  newton               | :force                | 1                      | 1                      | "N,newton(s),ニュートン"
  kilonewton           | :force                | 1000                   | 1                      | "kN,kilonewton(s),キロニュートン"
  gram_force           | :force                | 980_665                | 100_000_000            | "gf"
  kilogram_force       | :force                | 980_665                | 100_000                | "kgf"
  pound_force          | :force                | 44_482_216_152_605     | 10_000_000_000_000     | "lbf,pound(s)·force"

  millinewton_meter    | :torque               | 1                      | 1000                   | "mN·m"
  newton_centimeter    | :torque               | 1                      | 100                    | "N·cm,cN·m"
  newton_meter         | :torque               | 1                      | 1                      | "N·m,newton·meter(s),newton·metre(s),ニュートン·メートル"
  newton_millimeter    | :torque               | 1                      | 1000                   | "N·mm"
  kilonewton_meter     | :torque               | 1000                   | 1                      | "kN·m"
  kgf_centimeter       | :torque               | 980_665                | 10_000_000             | "kgf·cm,kg·cm"
  kgf_meter            | :torque               | 980_665                | 100_000                | "kgf·m,kg·m"
  pound_inch           | :torque               | 1_129_848_290_276_167  | 10_000_000_000_000_000 | "lbf·in,in·lbf,lb-in,in·lb(s),inch·pound(s)"
  pound_foot           | :torque               | 13_558_179_483_314_004 | 10_000_000_000_000_000 | "lbf·ft,ft·lbf,lb·ft,ft·lb(s),foot·pound(s)"
  kg_square_meter      | :inertia              | 1                      | 1                      | "kg·m^2"
  kg_square_centimeter | :inertia              | 1                      | 10_000                 | "kg·cm^2"

  pascal               | :pressure             | 1                      | 1                      | "Pa,pascal(s),パスカル"
  hectopascal          | :pressure             | 100                    | 1                      | "hPa,mbar,ヘクトパスカル"
  kilopascal           | :pressure             | 1000                   | 1                      | "kPa,kilopascal(s),キロパスカル"
  megapascal           | :pressure             | 1_000_000              | 1                      | "MPa,megapascal(s),メガパスカル"
  bar                  | :pressure             | 100_000                | 1                      | "bar,バール"
  kgf_per_square_cm    | :pressure             | 980_665                | 10                     | "kgf/cm^2"
  psi                  | :pressure             | 44_482_216_152_605     | 6_451_600_000          | "psi"

  microsecond          | :time                 | 1                      | 1_000_000              | "μs,microsecond(s),マイクロ秒"
  millisecond          | :time                 | 1                      | 1000                   | "ms,msec,millisecond(s),ミリ秒"
  second               | :time                 | 1                      | 1                      | "s,sec(s),second(s),秒,秒間"
  minute               | :time                 | 60                     | 1                      | "min,mins,minute(s),分,分間"
  hour                 | :time                 | 3600                   | 1                      | "h,hr(s),hour(s),operating hour(s),時間"
  day                  | :time                 | 86_400                 | 1                      | "day(s),日,日間"
  week                 | :time                 | 604_800                | 1                      | "week(s),週,週間"
  month                | :calendar_time        | 1                      | 1                      | "month(s),か月,ヶ月,ヵ月,カ月,ケ月,箇月"
  year                 | :calendar_time        | 12                     | 1                      | "year(s),年,年間"

  celsius              | :temperature          | 1                      | 1                      | "°C,° C,degree(s) celsius,degree(s) c,deg·c,度C"
  fahrenheit           | :temperature          | 5                      | 9                      | "°F,° F,degree(s) fahrenheit,degree(s) f,deg·f"
  kelvin               | :temperature          | 1                      | 1                      | "K,kelvin,ケルビン"
  degree               | :angle                | 1                      | 1                      | "°,deg,degree(s),度"
  turn                 | :angle                | 360                    | 1                      | "turn(s),revolution(s),rotation(s),回転"
  radian               | :radian_angle         | 1                      | 1                      | "rad,radian(s),ラジアン"

  mm_per_second        | :speed                | 1                      | 1000                   | "mm/s"
  cm_per_second        | :speed                | 1                      | 100                    | "cm/s"
  meter_per_second     | :speed                | 1                      | 1                      | "m/s"
  inch_per_second      | :speed                | 254                    | 10_000                 | "in/s"
  foot_per_second      | :speed                | 3048                   | 10_000                 | "ft/s"
  mm_per_minute        | :speed                | 1                      | 60_000                 | "mm/min"
  cm_per_minute        | :speed                | 1                      | 6000                   | "cm/min"
  meter_per_minute     | :speed                | 1                      | 60                     | "m/min"
  km_per_hour          | :speed                | 1000                   | 3600                   | "km/h"
  mm_per_second2       | :acceleration         | 1                      | 1000                   | "mm/s^2,mm/sec^2"
  meter_per_second2    | :acceleration         | 1                      | 1                      | "m/s^2,m/sec^2"
  gravity              | :acceleration         | 980_665                | 100_000                | "G"
  degree_per_second    | :turning_speed        | 1                      | 1                      | "°/s"
  rpm                  | :turning_speed        | 6                      | 1                      | "rpm,r/min,rev/min,min^-1,min-1,turns/min"
  degree_per_second2   | :turning_acceleration | 1                      | 1                      | "°/s^2,deg/s^2"
  radian_per_second    | :radian_speed         | 1                      | 1                      | "rad/s"
  liter_per_minute     | :flow                 | 1                      | 1                      | "L/min"

  millivolt            | :voltage              | 1                      | 1000                   | "mV,millivolt(s),ミリボルト"
  volt                 | :voltage              | 1                      | 1                      | "V,volt(s),ボルト"
  kilovolt             | :voltage              | 1000                   | 1                      | "kV,kilovolt(s),キロボルト"
  microampere          | :current              | 1                      | 1_000_000              | "μA"
  milliampere          | :current              | 1                      | 1000                   | "mA,milliampere(s),milliamp(s),ミリアンペア"
  ampere               | :current              | 1                      | 1                      | "A,ampere(s),amp(s),アンペア"
  kiloampere           | :current              | 1000                   | 1                      | "kA"
  milliohm             | :resistance           | 1                      | 1000                   | "mΩ"
  ohm                  | :resistance           | 1                      | 1                      | "Ω,ohm(s),オーム"
  kilohm               | :resistance           | 1000                   | 1                      | "kΩ,kohm(s),kilohm(s),キロオーム"
  megohm               | :resistance           | 1_000_000              | 1                      | "MΩ,Mohm(s),megohm(s),メガオーム"
  picofarad            | :capacitance          | 1                      | 1_000_000              | "pF"
  nanofarad            | :capacitance          | 1                      | 1000                   | "nF"
  microfarad           | :capacitance          | 1                      | 1                      | "μF,uF"
  milliampere_hour     | :charge               | 1                      | 1000                   | "mAh,milliampere·hour(s),milliamp·hour(s),ミリアンペア·時,ミリアンペア·アワー"
  ampere_hour          | :charge               | 1                      | 1                      | "Ah,ampere·hour(s),amp·hour(s),アンペア·時,アンペア·アワー"
  milliwatt            | :power                | 1                      | 1000                   | "mW,milliwatt(s),ミリワット"
  watt                 | :power                | 1                      | 1                      | "W,watt(s),ワット"
  kilowatt             | :power                | 1000                   | 1                      | "kW,kilowatt(s),キロワット"
  volt_ampere          | :apparent_power       | 1                      | 1                      | "VA,volt·ampere(s),ボルト·アンペア"
  kilovolt_ampere      | :apparent_power       | 1000                   | 1                      | "kVA,kilovolt·ampere(s),キロボルト·アンペア"
  joule                | :energy               | 1                      | 1                      | "J,joule(s),ジュール"
  kilojoule            | :energy               | 1000                   | 1                      | "kJ"
  milliwatt_hour       | :energy               | 3600                   | 1000                   | "mWh,milliwatt·hour(s),ミリワット·時,ミリワット·アワー"
  watt_hour            | :energy               | 3600                   | 1                      | "Wh,watt·hour(s),ワット·時,ワット·アワー"
  kilowatt_hour        | :energy               | 3_600_000              | 1                      | "kWh,kilowatt·hour(s),キロワット·時,キロワット·アワー"

  hertz                | :frequency            | 1                      | 1                      | "Hz,hertz,ヘルツ"
  kilohertz            | :frequency            | 1000                   | 1                      | "kHz,kilohertz,キロヘルツ"
  megahertz            | :frequency            | 1_000_000              | 1                      | "MHz,megahertz,メガヘルツ"
  gigahertz            | :frequency            | 1_000_000_000          | 1                      | "GHz,gigahertz,ギガヘルツ"
  decibel              | :sound                | 1                      | 1                      | "dB,dBA,dB(A),dB (A),decibel(s),デシベル"
  lux                  | :illuminance          | 1                      | 1                      | "lx,lux,ルクス"
  kilobyte             | :data_size            | 1                      | 1                      | "kB,KB"
  megabyte             | :data_size            | 1000                   | 1                      | "MB"
  gigabyte             | :data_size            | 1_000_000              | 1                      | "GB"
}

pub fn Unit.symbol(self) -> Text { @spellings.cut(',').0 }

// What the unit reads, in hundredths, when its base unit reads zero.
pub table zero_in_hundredths(unit: Unit) -> Int {
  :fahrenheit => 3200
  :kelvin     => 27_315
  else        => 0
}

pub fn Unit.scale(self) -> Fraction { Fraction(@times, @per) }
fn Unit.zero(self) -> Fraction { Fraction(zero_in_hundredths(self), 100) }

pub fn Unit.to_base(self, amount: Fraction) -> Fraction {
  claim result.top() == (amount.top() * 100 - zero_in_hundredths(self) * amount.bottom()) * @times
  claim result.bottom() == amount.bottom() * 100 * @per

  amount.minus(@zero()).times(@scale())
}

pub fn Unit.from_base(self, amount: Fraction) -> Fraction {
  amount.times(Fraction(@per, @times)).plus(@zero())
}
