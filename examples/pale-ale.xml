<?xml version="1.0" encoding="ISO-8859-1"?>
<RECIPES>
  <RECIPE>
    <NAME>Towpath Pale Ale</NAME>
    <VERSION>1</VERSION>
    <TYPE>All Grain</TYPE>
    <BREWER>Sam Cooper</BREWER>
    <BATCH_SIZE>18.93</BATCH_SIZE>
    <BOIL_SIZE>24.6</BOIL_SIZE>
    <BOIL_TIME>60</BOIL_TIME>
    <EFFICIENCY>72</EFFICIENCY>
    <OG>1.052</OG>
    <NOTES>Let it condition for three weeks.</NOTES>
    <STYLE>
      <NAME>English Pale Ale</NAME>
      <VERSION>1</VERSION>
    </STYLE>
    <FERMENTABLES>
      <FERMENTABLE>
        <NAME>Maris Otter</NAME>
        <VERSION>1</VERSION>
        <TYPE>Grain</TYPE>
        <AMOUNT>4.082331</AMOUNT>
        <YIELD>81.0</YIELD>
        <COLOR>3.0</COLOR>
      </FERMENTABLE>
      <FERMENTABLE>
        <NAME>Crystal 60</NAME>
        <VERSION>1</VERSION>
        <TYPE>Grain</TYPE>
        <AMOUNT>0.340194</AMOUNT>
        <YIELD>74.0</YIELD>
        <COLOR>60.0</COLOR>
      </FERMENTABLE>
    </FERMENTABLES>
    <HOPS>
      <HOP>
        <NAME>Challenger</NAME>
        <VERSION>1</VERSION>
        <ALPHA>7.5</ALPHA>
        <AMOUNT>0.035437</AMOUNT>
        <USE>Boil</USE>
        <TIME>60</TIME>
        <FORM>Pellet</FORM>
      </HOP>
      <HOP>
        <NAME>East Kent Goldings</NAME>
        <VERSION>1</VERSION>
        <ALPHA>5.0</ALPHA>
        <AMOUNT>0.028350</AMOUNT>
        <USE>Dry Hop</USE>
        <TIME>5760</TIME>
      </HOP>
    </HOPS>
    <YEASTS>
      <YEAST>
        <NAME>London Ale</NAME>
        <VERSION>1</VERSION>
        <TYPE>Ale</TYPE>
        <FORM>Liquid</FORM>
        <AMOUNT>0.125</AMOUNT>
        <ATTENUATION>75</ATTENUATION>
      </YEAST>
    </YEASTS>
    <MASH>
      <NAME>Single infusion</NAME>
      <VERSION>1</VERSION>
      <GRAIN_TEMP>20.0</GRAIN_TEMP>
      <SPARGE_TEMP>75.6</SPARGE_TEMP>
      <MASH_STEPS>
        <MASH_STEP>
          <NAME>Conversion</NAME>
          <VERSION>1</VERSION>
          <TYPE>Infusion</TYPE>
          <INFUSE_AMOUNT>11.5</INFUSE_AMOUNT>
          <STEP_TEMP>66.7</STEP_TEMP>
          <STEP_TIME>60</STEP_TIME>
        </MASH_STEP>
        <MASH_STEP>
          <NAME>Mash out</NAME>
          <VERSION>1</VERSION>
          <TYPE>Temperature</TYPE>
          <STEP_TEMP>75.6</STEP_TEMP>
          <STEP_TIME>10</STEP_TIME>
          <RAMP_TIME>8</RAMP_TIME>
        </MASH_STEP>
      </MASH_STEPS>
    </MASH>
    <EQUIPMENT>
      <NAME>Kettle &amp; cooler</NAME>
      <VERSION>1</VERSION>
      <BOIL_SIZE>24.6</BOIL_SIZE>
      <BATCH_SIZE>18.93</BATCH_SIZE>
    </EQUIPMENT>
  </RECIPE>
</RECIPES>
